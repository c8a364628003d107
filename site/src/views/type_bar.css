.picker { display: flex; align-items: center; gap: 10px; min-width: 0; max-width: 100%; font-size: 16px; font-weight: 650; white-space: nowrap; }
select { width: auto; min-width: 0; font-weight: 650; }
p { margin: 0; }
