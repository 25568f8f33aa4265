<svg xmlns="http://www.w3.org/2000/svg" viewBox="0 0 400 400">
  <path fill="none" stroke="#111215" stroke-width="1.2" stroke-linejoin="round" opacity="0.6" d="
    M0 92l22 6 14-8 19 17 24 3 9 21 18 9m-51-33l-4 23 10 14
    M288 0l-7 21 9 16-15 22 4 19-22 14-3 18m21-51l24 8 11 17 19 2
    M400 318l-24 7-12-11-27 4-14-19-23-5m64 20l2-22-9-14
    M124 400l6-25-11-18 14-21-3-26 17-14 4-22 21-12m-39 74l23 6 12 15"/>
</svg>
