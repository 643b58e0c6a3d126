.arc { display: block; width: 100%; max-width: 30rem; height: auto; margin-inline: auto; text-anchor: middle }
.horizon { stroke: #ffffff40 }
.segment { fill: none; stroke: #ffffff26; stroke-width: 16 }
.segment.sure { stroke: var(--success-mark) }
.segment.lucky { stroke: var(--warning-mark); stroke-width: 7 }
.pass-mark line { stroke: white; stroke-width: 2 }
.pass-mark text { fill: white; font-size: 13px; font-weight: 600 }
.satellite { color: #0a0f2c }
.satellite circle { fill: white }
.figure { fill: white; font-size: 68px; font-weight: 700 }
.figure tspan { fill: #ffffffa6; font-size: 28px; font-weight: 500 }
.caption { fill: #ffffffbf; font-size: 14px }
