p { margin: 0; font-size: 13px; }
.days { display: grid; grid-auto-flow: column; grid-template: repeat(7, auto) / 1fr 1fr; gap: 6px 18px; }
label { display: flex; justify-content: space-between; align-items: center; gap: 6px; font-size: 13px; font-weight: 400; }
input { flex: none; width: 62px; text-align: end; }
.usual { padding-top: 12px; border-top: 1px solid var(--border); font-weight: 600; }
