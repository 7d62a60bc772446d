<style>
  .branch { stroke: #2f7db5; stroke-width: 0.55 }
  .branch-name { fill: #14568c; font-style: italic }
</style>
