.fields { display: grid; grid-template-columns: repeat(auto-fill, minmax(12rem, 1fr)); gap: 0.9rem }
.reading { display: grid; grid-template-columns: minmax(0, 1fr) auto; align-items: end; gap: 0.3rem }
.reading label { white-space: nowrap }
.reading input { width: 100%; min-width: 0 }
