<style>
  .branch { stroke: #2f7db5; stroke-width: 0.55 }
  .branch-name { fill: #14568c; font-style: italic }
  .junction { fill: #6a2fa0; stroke: white; stroke-width: 0.2 }
  .junction-leader { stroke: #6a2fa0; stroke-width: 0.3 }
  .junction-tag { fill: white; stroke: #6a2fa0; stroke-width: 0.3 }
  .junction-name { fill: #4b1d78; stroke: white; stroke-width: 0.7; stroke-linejoin: round; paint-order: stroke }
</style>
