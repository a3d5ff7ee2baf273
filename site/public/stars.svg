<svg xmlns="http://www.w3.org/2000/svg" viewBox="0 0 360 70">
  <radialGradient id="haze"><stop stop-color="#fff3d0" stop-opacity=".22"/><stop offset="1" stop-color="#fff3d0" stop-opacity="0"/></radialGradient>
  <circle cx="322" cy="35" r="35" fill="url(#haze)"/>
  <path d="M322 20a15 15 0 1 0 14 21a13 13 0 0 1-14-21Z" fill="#fff0c8"/>
  <g fill="#fff">
    <circle cx="14" cy="12" r="0.8" opacity="0.6"/>
    <circle cx="61" cy="8" r="1" opacity="0.8"/>
    <circle cx="112" cy="15" r="0.6" opacity="0.5"/>
    <circle cx="168" cy="7" r="0.9" opacity="0.6"/>
    <circle cx="221" cy="13" r="0.7" opacity="0.7"/>
    <circle cx="268" cy="20" r="1.2" opacity="0.9"/>
    <circle cx="286" cy="52" r="0.8" opacity="0.6"/>
    <circle cx="296" cy="9" r="0.6" opacity="0.5"/>
    <circle cx="349" cy="13" r="0.9" opacity="0.7"/>
    <circle cx="351" cy="62" r="0.7" opacity="0.5"/>
  </g>
</svg>
