<style>
text { font: 14px Helvetica, Arial, 'Liberation Sans', sans-serif; fill: #22303c }
.title { font-size: 25px; font-weight: bold }
.lead { font-size: 16px }
.note { font-size: 12px; fill: #5a6874 }
.bold { font-weight: bold }
.middle { text-anchor: middle }
.end { text-anchor: end }
.grid { stroke: #22303c; stroke-opacity: .09 }
.even { stroke: #22303c; stroke-opacity: .6; stroke-dasharray: 5 4 }
.strip { fill: #f3f4f5 }
.wide { fill: #eaf3f9; stroke: #9dbfd6 }
.band { fill: #d3e6f3; stroke: #6f9fc0 }
.dots { fill: none; stroke-width: 7; stroke-linecap: round }
.usual { stroke: #4f6b80; stroke-opacity: .8 }
.crowd { stroke: #7d92a3; stroke-opacity: .7; stroke-width: 6 }
.dense { stroke-width: 4 }
.low { stroke: #0f9d76 }
.high { stroke: #cf3b1d }
.limit { stroke: #22303c; stroke-width: 2 }
.stem { stroke: #22303c; stroke-opacity: .45 }
.flag { fill: #cf3b1d; stroke: #fff }
.own { fill: #134f85; stroke: #fff }
.halo { stroke: #fff; stroke-width: 4; stroke-linejoin: round; paint-order: stroke }
.leader { stroke: #cf3b1d; stroke-opacity: .6 }
.badge { fill: #fff; stroke: #cf3b1d }
.rank { font-size: 11px; font-weight: bold; fill: #b32f14; text-anchor: middle }
</style>
