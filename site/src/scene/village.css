.window { fill: var(--window); transition: fill 0.8s; }
