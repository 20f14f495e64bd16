<style>
  @page { margin: 0.4in; }
  body { font: 10pt/1.4 system-ui, sans-serif; color: #000; background: #fff; max-width: 7.25in; margin: 0.4in auto; overflow-wrap: anywhere; }
  h1 { font-size: 16pt; margin: 0; }
  .warning { border: 1.5pt solid; padding: 6pt; font-weight: bold; }
  figure { margin: 10pt 0; break-inside: avoid; }
  svg { display: block; }
  svg text { font-size: 7px; dominant-baseline: central; }
  svg line { stroke: #000; stroke-width: 0.35; }
  svg .pin { fill: #ddd; }
  svg .tail { fill: none; }
  svg .join { stroke-dasharray: 3 2; }
  table { border-collapse: collapse; font-variant-numeric: tabular-nums; }
  th, td { border-bottom: 0.5pt solid #999; padding: 2pt 14pt 2pt 0; text-align: left; }
  tr { break-inside: avoid; }
  .sign-out { text-align: right; }
  @media print { body { margin: 0; } .sign-out { display: none; } }
</style>
