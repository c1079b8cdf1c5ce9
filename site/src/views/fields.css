.choice { display: grid; grid-template-columns: 3.9rem 1fr; align-items: center; gap: 0.4rem; font-weight: 500 }
.segmented { display: flex; width: 100% }
.segmented button { flex: auto; padding-inline: 0.3rem; font-size: 0.82rem }
.slider { display: grid; grid-template-columns: 1fr 3.4rem; align-items: center; gap: 0.5rem; text-align: end; font-weight: 400 }
