.own-marks { display: grid; grid-template-columns: auto 1fr; align-items: start; gap: 0.75rem 1rem }
dt, dd { margin: 0 }
dd p { margin: 0 0 0.25rem }
