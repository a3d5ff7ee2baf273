<svg xmlns="http://www.w3.org/2000/svg" viewBox="0 0 360 90">
  <path fill="#211a43" d="M0 90V50h22V34h20v22h18V26h8v-8h2V4h1v14h2v8h9v30h26V42h24v14h20V30h26v24h22V40h18V22l10-12 10 12v32h24V36h26v18h20V28h24v22h28v40Z"/>
  <path fill="#100d26" d="M0 90V60h34V70h30V52h42V72h28V62h40V48h34V68h46V56h32V70h40V60h34V90ZM76 52v-5h-2V36l8-5 8 5v11h-2v5h-2v-5h-8v5Z"/>
  <path fill="#ffd58a" opacity=".55" d="M21 65h3v4h-3ZM47 75h3v4h-3ZM55 75h3v4h-3ZM69 66h3v4h-3ZM69 75h3v4h-3ZM69 84h3v4h-3ZM77 75h3v4h-3ZM85 57h3v4h-3ZM85 75h3v4h-3ZM85 84h3v4h-3ZM93 66h3v4h-3ZM93 75h3v4h-3ZM119 77h3v4h-3ZM139 85h3v4h-3ZM155 76h3v4h-3ZM163 67h3v4h-3ZM163 76h3v4h-3ZM163 85h3v4h-3ZM179 71h3v4h-3ZM195 80h3v4h-3ZM213 82h3v4h-3ZM229 73h3v4h-3ZM245 73h3v4h-3ZM245 82h3v4h-3ZM259 61h3v4h-3ZM259 79h3v4h-3ZM291 84h3v4h-3ZM307 84h3v4h-3ZM315 84h3v4h-3ZM347 83h3v4h-3Z"/>
</svg>
