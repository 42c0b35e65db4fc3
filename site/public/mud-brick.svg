<svg xmlns="http://www.w3.org/2000/svg" width="480" height="288">
  <filter id="rough" x="0" y="0" width="100%" height="100%">
    <feTurbulence type="fractalNoise" baseFrequency="0.04" numOctaves="4" stitchTiles="stitch"/>
    <feDiffuseLighting surfaceScale="1.6" lighting-color="#f3dcb4">
      <feDistantLight azimuth="205" elevation="52"/>
    </feDiffuseLighting>
  </filter>
  <pattern id="joints" width="120" height="96" patternUnits="userSpaceOnUse">
    <path d="M0 2q30 2 60 0t60 0M0 50q30-2 60 0t60 0M20 3l1 46M80 50l-1 46" fill="none" stroke="#6b4a28" stroke-opacity=".22" stroke-width="4"/>
    <path d="M0 5q30 2 60 0t60 0M0 53q30-2 60 0t60 0M23 5l1 43M83 53l-1 43" fill="none" stroke="#fff3d8" stroke-opacity=".25" stroke-width="2"/>
  </pattern>
  <rect width="480" height="288" filter="url(#rough)"/>
  <rect width="480" height="288" fill="url(#joints)"/>
</svg>
