<style>
  text { font-family: Helvetica, Arial, "Liberation Sans", sans-serif; fill: #1d1d1b }
  path { fill: none; stroke-linejoin: round; stroke-linecap: round }
  .bold { font-weight: bold }
  .quiet { fill: #5c5a54 }
  .land { fill: #fcfaf2 }
  .frame { fill: none; stroke: #1d1d1b; stroke-width: 0.4 }
  .grid { stroke: #8f8c82; stroke-opacity: 0.55; stroke-width: 0.15 }
  .lake { fill: #c9e3f3; fill-rule: evenodd; stroke: #4f9acb; stroke-width: 0.2 }
  .water { stroke: #4f9acb; stroke-width: 0.35 }
  .boundary-band { stroke: #7fb857; stroke-opacity: 0.28; stroke-width: 2; stroke-linecap: butt }
  .boundary { stroke: #3f7a35; stroke-width: 0.35; stroke-dasharray: 3 1.2 0.1 1.2 }
  .track { stroke: #8a5424; stroke-width: 0.4; stroke-dasharray: 1.8 1.1 }
  .route { stroke: #4f9acb; stroke-width: 0.8 }
  .highlight { stroke: #ffd23f; stroke-opacity: 0.45; stroke-width: 3.4; stroke-linecap: butt }
  .stretch { stroke: #14568c; stroke-width: 1; stroke-linecap: butt }
  .solid { fill: #1d1d1b; stroke: #1d1d1b; stroke-width: 0.2 }
  .hollow { fill: white; stroke: #1d1d1b; stroke-width: 0.2 }
  .halo { stroke: #fcfaf2; stroke-width: 0.7; stroke-linejoin: round; paint-order: stroke }
  .water-name { fill: #23699c; font-style: italic }
  .boundary-name { fill: #33662a }
  .track-name { fill: #7a481c }
  .match { stroke: #b3204d; stroke-width: 0.5 }
  .crossing { fill: white; stroke: #b3204d; stroke-width: 0.5 }
  .tag { fill: #b3204d }
  .tag-name { fill: white }
  .mark { fill: white; stroke: #14568c; stroke-width: 0.45 }
  .mark-name { fill: #14568c }
  .site { fill: #1d1d1b; stroke: white; stroke-width: 0.3 }
  .leader { stroke: #1d1d1b; stroke-width: 0.15 }
  .section { fill: #14568c }
  .dots { stroke: #8f8c82; stroke-width: 0.3; stroke-dasharray: 0.01 1.2 }
  .page-outline { fill: #ffd54a; fill-opacity: 0.16; stroke: #b3204d; stroke-width: 0.25 }
  .page-dot { fill: #b3204d; stroke: white; stroke-width: 0.2 }
  .page-number { fill: #b3204d }
  .whole-route { stroke: #14568c; stroke-width: 0.7 }
</style>
