<style>
  text { font-family: Georgia, 'Liberation Serif', 'Times New Roman', 'DejaVu Serif', serif; font-style: italic; text-rendering: geometricPrecision; fill: currentColor; stroke: none }
  .blue { color: #2f5a96 }
  .red { color: #ab3f35 }
  .faint { color: #7d776b }
  .pencil { fill: none; stroke: #47423a; stroke-width: 1.05; stroke-linecap: round; stroke-linejoin: round }
  .wall { fill: #fcf8ec }
  .pane { fill: url(#lamp); stroke-width: .8 }
  .door { fill: #8d7c62; stroke-width: .8 }
  .fine { fill: none; stroke-width: .6 }
  .first-try { opacity: .3; transform: translate(-1.6px, -.4px) rotate(1deg) }
  .trail { fill: none; stroke: #e07b00; stroke-width: 3.1; stroke-linecap: round; stroke-dasharray: 0 5.5; marker-end: url(#lantern) }
  .lane { fill: none; stroke: #9a6a2a; stroke-width: 1.6; stroke-linecap: round; stroke-dasharray: 0 5.5 }
  .label { font-size: 10.5px; text-anchor: middle; stroke: #faf5e6; stroke-width: 2.5; paint-order: stroke }
  .stamp { text-anchor: middle; stroke: #faf5e6; stroke-width: 5; stroke-linejoin: round; paint-order: stroke }
</style>

<pattern id="graph" width="50" height="50" patternUnits="userSpaceOnUse">
  <path d="M10 0v50M20 0v50M30 0v50M40 0v50M0 10h50M0 20h50M0 30h50M0 40h50" stroke="#7fb0a8" stroke-width=".5" opacity=".33"/>
  <path d="M.4 0v50M0 .4h50" stroke="#7fb0a8" stroke-width=".8" opacity=".55"/>
</pattern>
<pattern id="blue" width="2.6" height="9" patternUnits="userSpaceOnUse" patternTransform="rotate(35)">
  <path d="M0 0h3v9H0z" fill="#dfe6ee"/><path d="M1.3 0v9" stroke="#3d6aa8" stroke-width="1.2"/>
</pattern>
<pattern id="red" width="2.6" height="9" patternUnits="userSpaceOnUse" patternTransform="rotate(35)">
  <path d="M0 0h3v9H0z" fill="#f6e0d5"/><path d="M1.3 0v9" stroke="#bd4f42" stroke-width="1.2"/>
</pattern>
<pattern id="olive" width="2.2" height="9" patternUnits="userSpaceOnUse" patternTransform="rotate(50)">
  <path d="M0 0h3v9H0z" fill="#e6e1bd"/><path d="M1.1 0v9" stroke="#999659" stroke-width=".8"/>
</pattern>
<pattern id="marsh" width="34" height="26" patternUnits="userSpaceOnUse">
  <path d="M0 0h34v26H0z" fill="#6f9fa0" opacity=".2"/>
  <path d="M3 10h13M9 10V3M7 10l-2-5M11 10l2-5M20 21q2-2 4 0t4 0 4 0M4 19h6" fill="none" stroke="#4f7f80" stroke-width=".8" stroke-linecap="round"/>
</pattern>
<pattern id="scree" width="31" height="27" patternUnits="userSpaceOnUse">
  <path d="M0 0h31v27H0z" fill="#9b8f7d" opacity=".17"/>
  <path d="M3 9l2-5 5 1 1 4zM18 22l1-4 4-2 4 6zM21 7l2-2 2 2zM7 19l2-1 1 2zM15 13h.5" fill="none" stroke="#82786a" stroke-width=".8" stroke-linejoin="round"/>
</pattern>
<pattern id="clover" width="30" height="28" patternUnits="userSpaceOnUse">
  <path d="M0 0h30v28H0z" fill="#8db35f" opacity=".2"/>
  <path d="M7 8c-6-6 6-6 0 0 8-3 4 7 0 0-4 7-8-3 0 0l1 6M22 20c-6-6 6-6 0 0 8-3 4 7 0 0-4 7-8-3 0 0l-1 6" fill="#a9c786" stroke="#668a40" stroke-width=".7"/>
</pattern>
<pattern id="grass" width="67" height="53" patternUnits="userSpaceOnUse">
  <path d="M0 0h67v53H0z" fill="#a8d060" opacity=".3"/>
  <path d="M10 16l-3-6M12 16V8M14 16l4-6M44 43l-4-5M46 43v-8M48 43l3-6M50 12l-1-4M52 12l2-4" stroke="#7b984a" stroke-width=".8" stroke-linecap="round"/>
</pattern>
<pattern id="stones" class="pencil" width="22" height="74" patternUnits="userSpaceOnUse">
  <path d="M2 0h18v74H2z" fill="#8d8473" stroke="none"/>
  <path d="M1 3l3-2.5 7 1 1 8-3 4-7.5-1zM11 18l9-1.5 1.3 6-2.3 5-8.5-1zM1.5 29l8-1 10.5 1.5 1 5.5-3 3.5-15.5-.5L.7 34zM13 53l7-1 1.3 8-1.8 5.5-7-1zM.8 65l4-3.5 6 1.5.5 9-8.5 1.5z" fill="#e4ddcb"/>
  <path d="M13 2l6-1.3 2.3 5-1 9L12 16zM2 15l7.5.5-.5 10.5-6 1.5L.7 22zM10 40l10-.5 1.3 6-2.3 5-8-.5zM1 51l9.5.5 1 8-8 1.5L.7 57z" fill="#cfc7b2"/>
  <path d="M1.5 41l6.5-1.5 1.5 9-7.5 1zM12.5 66.5l8 1 .5 4.5-8 1.5z" fill="#f1ebda"/>
  <path class="fine" d="M4 10l4-4M14 24l3-3M6 36l3-3M10 36l3-3M15 62l3-4M15 12l3-4M4 70l3-3M14 48l3-3"/>
</pattern>
<pattern id="frost" width="56" height="56" patternUnits="userSpaceOnUse">
  <path d="M0 0h56v56H0z" fill="#d5e6f2" opacity=".6"/>
  <path d="M14 9v10M9.7 11.5l8.6 5M9.7 16.5l8.6-5M42 39v6M39.4 40.5l5.2 3M39.4 43.5l5.2-3M30 28l14-14M2 50l14-14" stroke="#8fb2d0" stroke-width=".7" stroke-linecap="round"/>
</pattern>

<pattern id="rain" width="64" height="70" patternUnits="userSpaceOnUse">
  <path d="M14 4l-5 15M46 22l-6 17M26 46l-4 13M60 54l-3 9" stroke="#55708c" stroke-width=".8" stroke-linecap="round" opacity=".6"/>
  <animateTransform attributeName="patternTransform" type="translate" from="0 0" to="-64 210" dur="2.5s" repeatCount="indefinite"/>
</pattern>
<pattern id="fog" width="260" height="92" patternUnits="userSpaceOnUse">
  <path d="M0 0h260v92H0z" fill="#fff" opacity=".36"/>
  <path d="M10 20q20-7 40 0t40 0 40 0M30 27q20-7 40 0t40 0M135 64q20-7 40 0t40 0 35 0M160 71q20-7 40 0" fill="none" stroke="#8d8d8d" stroke-width=".8" opacity=".6"/>
</pattern>
<pattern id="cold" width="113" height="97" patternUnits="userSpaceOnUse">
  <path d="M0 0h113v97H0z" fill="#bcd4ea" opacity=".14"/>
  <g fill="#fff" stroke="#7d9fbf" stroke-width=".6"><circle cx="20" cy="18" r="1.8"/><circle cx="78" cy="44" r="2.2"/><circle cx="43" cy="79" r="1.5"/></g>
  <animateTransform attributeName="patternTransform" type="translate" from="0 0" to="113 194" dur="12s" repeatCount="indefinite"/>
</pattern>
<radialGradient id="warm" cx=".95" cy="0" r=".8"><stop stop-color="#ffcf4d" stop-opacity=".4"/><stop offset="1" stop-color="#ffcf4d" stop-opacity="0"/></radialGradient>

<radialGradient id="lamplight"><stop offset=".3" stop-color="#ffd75e" stop-opacity=".85"/><stop offset="1" stop-color="#ffe28a" stop-opacity="0"/></radialGradient>
<circle id="glow" cy="-5" r="44" fill="url(#lamplight)"/>
<path id="plot" d="M-4 4v-6l4-4 4 4v6z" fill="#faf5e6" stroke="#47423a" stroke-width=".8" stroke-dasharray="none"/>
<marker id="lantern" markerUnits="userSpaceOnUse" overflow="visible">
  <circle r="8" fill="url(#lamplight)"/><path d="M-2-2.5h4l.5 5.5h-5zM-1.5-2.5q1.5-4 3 0" fill="#ffc53d" stroke="#6b4a14" stroke-width=".7"/>
</marker>

<g id="bale" class="pencil"><path d="M0 1q8-2 17 0l.5 10q-9 1-17.5 0z" fill="#ecd58a"/><path class="fine" d="M5 0v11.5M12 0v11.5M1 4h3M7 7h4M13 5h3"/></g>
<path id="heart" d="M0 7C-13-3-5-11 0-4c6-8 13 2 0 11l-2 2" fill="none" stroke="currentColor" stroke-width="1.3" stroke-linecap="round"/>
<path id="ring" class="pencil" d="M14-17C-20-21-38-12-38 5s20 24 40 23 37-7 36-24S15-20-8-15" opacity=".7"/>
<path id="blue-arrow" d="M-3 3l3-6 3 6z" fill="currentColor"/>
<path id="red-arrow" d="M-3-3l3 6 3-6z" fill="currentColor"/>

<!-- A tortoise stands on (0, 0), and faces east. A house's roof takes the fill of whatever uses it. -->
<path id="shadow" class="fine" d="M-24 1l5-3-2 4 7-4-2 4 7-4-2 4 7-4-2 4 7-4-2 4 7-4-2 4 7-4-2 4 7-4-2 4 7-4-1 3" opacity=".5"/>
<g id="waiting">
  <path class="wall" d="M22-28l1-5q-4-1-4-5 0-6 11-6t11 6q0 6-14 5.5z" stroke-width=".7"/>
  <path d="M25-38h.1M30-38h.1M35-38h.1" stroke-width="2"/>
</g>
<path id="near-legs" d="M-17-8l-1.5 8h7l1-8M9-8l.5 8h7l-1-8" fill="#d9d2a9"/>
<path id="far-legs" d="M-11-8l-.5 7h6l.5-7M3-8v7h6V-8" fill="#b9b389"/>
<g id="head">
  <path d="M16-7q7 0 10-4 7 1 7.5-3.5 0-4.5-5.5-4.5-4 0-5 4-2 3-7 2z" fill="#d9d2a9"/>
  <path d="M29-15.7v.1" stroke-width="1.7"/><path class="fine" d="M32.5-13q-2 .5-3.5-.3"/>
</g>
<g id="shell">
  <path d="M-21-8l-6 2.5 7 .5" fill="#d9d2a9"/>
  <path d="M-22-6q1-15 14-17h15q13 2 15 17-22 3.5-44 0z" fill="url(#olive)"/>
  <path class="fine" d="M-21-9.5q21 3 42 0M-14-9l2-6-4-3M-12-15h7l2.5 7M-5-15l3-5M14-9l-2-6 4-3M12-15H5L2.5-8M5-15l-3-5M-23.5-5q0-14 12-18.5"/>
</g>

<g id="bakery">
  <path class="wall" d="M7-46v-9h5v12"/><path class="fine" d="M10-57q-4-2-7-1t-6-2q2-3 4 0"/>
  <path class="wall" d="M-15-20l.5-20h29l.5 20z"/><path d="M-18-39.5l6-10h23l7 10.5z"/>
  <path class="pane" d="M-12-32h13v8h-13z"/><path class="fine" d="M-10-24q2-5 4 0M-5-24q2-5 4 0"/>
  <path d="M-13-37H2l2 5q-2 2-4.7 0-2.3 2-4.7 0-2.3 2-4.7 0-2.3 2-4.7 0z" stroke-width=".7"/>
  <path class="door" d="M6-20v-12h6v12"/>
</g>
<g id="widower">
  <path class="wall" d="M-9-42l-1-9 4-.5.5 6"/>
  <path class="wall" d="M-11-20l.5-17 20-.5L10-20z"/><path d="M-15-35.5L0-50l13.5 14z"/>
  <path class="pane" d="M-8-32h6v6h-6z"/><path class="door" d="M2-20v-11h5v11"/>
  <path class="fine" d="M10-20.5h10M14-21v-10M14-25h5v4"/>
</g>
<g id="library">
  <path class="wall" d="M-15-22v-19h30v19zM-18-19.5v-3h36v3z"/><path d="M-19-41L0-52l19 11.3z"/>
  <path class="pane" d="M-11-25v-10q2-3 4 0v10zM7-25v-10q2-3 4 0v10z"/>
  <path class="fine" d="M-13-23v-18M-5-23v-18M5-23v-18M13-23v-18"/><path class="door" d="M-3-22.5V-33q3-4 6 0v10.5"/>
</g>
<g id="post">
  <path class="fine" d="M9-46v-14"/><path d="M9-60l-10 2.5L9-55z" stroke-width=".7"/>
  <path class="wall" d="M-13-20v-22h26l.5 22z"/><path d="M-16-41.5l2-5.5h28l2 5.5z"/>
  <path class="pane" d="M-10-37H2v9h-12z"/><path class="fine" d="M-10-37l6 5 6-5"/><path class="door" d="M5-20v-13h5.5v13"/>
</g>
<g id="twins">
  <path class="wall" d="M-15-20l-.5-20h31L15-20zM0-20v-20"/><path d="M-18-39l10-14 8 14 8-14 10 14z"/>
  <path class="pane" d="M-10.5-37h5v4.5h-5zM5.5-37h5v4.5h-5z"/><path class="door" d="M-10.5-20v-9h5v9M5.5-20v-9h5v9"/>
</g>
<g id="lighthouse">
  <path class="wall" d="M-9-20l4-29h10l4 29z"/><path d="M-7.3-32l.9-6.5h12.8l.9 6.5zM-5.7-44l.7-5h10l.7 5zM-6-56l6-5.5 6 5.5z"/>
  <path class="pane" d="M-4-49v-7h8v7z"/><path d="M-8-49H8"/><path class="fine" d="M8-54l8-2M8-52l8 1M-8-54l-8-2M-8-52l-8 1"/>
  <path class="door" d="M-2.5-20v-7q2.5-3 5 0v7"/>
</g>
<g id="astronomer">
  <path class="wall" d="M2-45l13-12 3.5 4L5-42z"/>
  <path class="wall" d="M-13-20v-16h26v16z"/><path d="M-14-36q0-15 14-15t14 15z"/>
  <circle class="pane" cx="-5.5" cy="-28.5" r="3.5"/><path class="door" d="M3-20v-11h6v11"/>
</g>
<g id="beekeeper">
  <path d="M-14-20q-3-30 14-31 17 1 14 31z" fill="#f1dfa6"/><path d="M-9-45q9-14 18 0-9 2-18 0z"/>
  <path class="fine" d="M-12-39q12 3 24 0M-14-33q14 3 28 0M-14-26q14 3 28 0"/><path class="fine" d="M12-48q8-1 6-6t3-4" stroke-dasharray="1 2"/>
  <path d="M21-58h1.5" stroke-width="2.2"/><circle class="pane" cx="-6" cy="-33" r="3"/><path class="door" d="M1-20v-7q3.5-5 7 0v7"/>
</g>
