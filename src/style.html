<style>
text { font: 12px system-ui, "Segoe UI", Helvetica, Arial, sans-serif; fill: #22303c }
.title { font-size: 22px; font-weight: 700 }
.lead { font-size: 14px }
.heading { font-size: 13px; font-weight: 700 }
.note { font-size: 11px; fill: #5d6b78 }
.name { font: 11px ui-monospace, Menlo, Consolas, "DejaVu Sans Mono", monospace }
.strong { font-weight: 700 }
.light { fill: #fff }
.inside { pointer-events: none }
.middle { text-anchor: middle }
.end { text-anchor: end }
.paper { fill: #fff }
.band { fill: #f3f5f7 }
.grid { stroke: #dde2e7 }
.step { fill: #9dbbd6; stroke: #4f83b0; stroke-width: .5 }
.merged { fill: url(#stripes) }
.stripe { fill: #9dbbd6 }
.between-stripes { fill: #d5e2ee }
.chain { fill: #c0262d }
.chain-step { fill: #c0262d; stroke: #660d12 }
.queued { fill: #f2a516 }
.blocked { fill: #b7abdd }
.busy { fill: #4f83b0 }
.flag { fill: #111 }
.warning { fill: #fff3c4; stroke: #111 }
.handover { stroke: #dc8589; stroke-dasharray: 2 2 }
</style>
