.scene {
  display: block;
  width: 100%;
  min-height: 100%;
  border-radius: var(--panel-radius);
  background-color: var(--zenith);
  transition: background-color 0.8s;
  --window: #5d7c96;
  --gloom: 0;
}

.mood-fine { --zenith: #7fc1e8; --horizon: #eaf5ea; }
.mood-hot { --zenith: #f3a765; --horizon: #fff0bd; }
.covered { --gloom: 0.08; --window: #ffe08a; }
.mood-gray { --zenith: #8ba1b6; --horizon: #dde5e6; --gloom: 0.12; --window: #ffe08a; }
.mood-stormy { --zenith: #4d4c7a; --horizon: #b1a7bb; --gloom: 0.25; --window: #ffe08a; }
.mood-night { --zenith: #151a3d; --horizon: #5f5a94; --gloom: 0.42; --window: #ffe45c; }

stop { transition: stop-color 0.8s; }
.zenith { stop-color: var(--zenith); }
.horizon { stop-color: var(--horizon); }
.gloom { fill: #141a45; opacity: var(--gloom); transition: opacity 0.8s; }
