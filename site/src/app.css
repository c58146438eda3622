.app { display: grid; grid-template: auto minmax(0, 1fr) / minmax(0, 1fr); height: 100dvh }
.workspace { container-type: inline-size; display: flex; flex-direction: column; height: 100% }
