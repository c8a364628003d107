<svg xmlns="http://www.w3.org/2000/svg" viewBox="0 0 32 32">
  <path d="M4 4h24v5H4z" fill="#aaa69d"/>
  <path d="M1 4h3v5h24V4h3v9H1z" fill="#e3a008"/>
  <path d="M8 13v16M16 13v16M24 13v16M3 29h26" stroke="#64789a" stroke-width="3"/>
</svg>
