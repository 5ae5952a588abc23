.badges { display: inline-grid; justify-items: start; gap: 0.25rem }
