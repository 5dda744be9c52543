.app { display: flex; flex-direction: column; height: 100dvh }
.workspace { display: block; flex: 1; min-height: 0 }
main { height: 100% }
.overview { display: grid; grid-template: auto minmax(0, 1fr) / minmax(0, 1fr); height: 100% }
.unreadable { display: flex; flex-wrap: wrap; align-items: center; gap: 8px 16px }
