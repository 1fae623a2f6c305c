.heavens { transition: opacity 0.6s; }
.hidden-by-cloud { opacity: 0; }
.moon { fill: #fffbd8; }
.sun { fill: #ffd84f; translate: 810px 66px; transition: scale 0.8s, fill 0.8s; }
.sun.hot { fill: #fff6cf; scale: 1.45; }
.rays { opacity: 0.8; animation: spin 60s linear infinite; }
@keyframes spin { to { rotate: 1turn; } }

.wisps { fill: #ffffffd9; animation: drift 24s ease-in-out infinite alternate; }
@keyframes drift { to { translate: 40px; } }

.cloud-bank { opacity: 0; translate: 0 -90px; transition: translate 0.8s ease-out, opacity 0.6s; }
.cloud-bank.lowered { opacity: 1; translate: 0 0; }
.far { fill: #71849b; }
.near { fill: #a9b7c6; }
.thundery .far { fill: #2b2950; }
.thundery .near { fill: #4a4677; }

.rain {
  stroke: #eaf5ff;
  stroke-width: 1.6;
  stroke-linecap: round;
  stroke-dasharray: 11 69;
  opacity: 0.8;
  animation: fall 0.3s linear infinite;
}
.rain.heavy { stroke-dasharray: 22 58; opacity: 0.5; animation-duration: 0.18s; }
@keyframes fall { to { stroke-dashoffset: -80; } }

.lightning { fill: #fff06b; animation: glow 3s ease-in-out infinite; }
@keyframes glow { 50% { opacity: 0.25; } }

.flood { animation: rise 1.6s ease-out; }
.wave { fill: #6db4ee; opacity: 0.35; animation: lap 3s linear infinite; }
@keyframes rise { from { translate: 0 140px; } }
@keyframes lap { to { translate: 60px; } }
