.fit-offer { display: flex; flex-wrap: wrap; align-items: center; gap: .5rem 1rem; padding: 0 1.5rem .75rem }
.fit-offer p { margin: 0; font-weight: 600 }
