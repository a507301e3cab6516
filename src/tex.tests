test displayed {
  `$x_{i}^2$`                  => "xi2"
  `$$\Delta G \leq 0$$`        => "ΔG ≤0"
  `$\mathrm{CO}_2~\text{gas}$` => "CO2 gas"
  `$\left\{5\,\%\right\}$`     => `{5 %}`
  `$\log n \notag$`            => "log n notag "
}
