.sizes { display: grid; grid-template-columns: 1fr 1fr; gap: 1rem }
.sizes input { width: 100%; min-width: 0 }
