<svg xmlns="http://www.w3.org/2000/svg" width="1020" height="1020" font-family="Arial, Helvetica, sans-serif" font-size="22" text-anchor="middle">
<rect width="100%" height="100%" fill="#fff"/>
<svg x="30" y="15" width="110" height="110" viewBox="0 0 100 100" fill="none" stroke="#33414f" stroke-width="3.5" stroke-linecap="round" stroke-linejoin="round"><path d='M25 92V8h50v84z' fill='#e3b587'/><rect x='36' y='19' width='28' height='26' rx='3' fill='#d5ecf7'/><circle cx='65' cy='59' r='3' fill='#f7d774'/><path d='M12 92h76'/></svg><text x="85" y="152">door</text>
<svg x="200" y="15" width="110" height="110" viewBox="0 0 100 100" fill="none" stroke="#33414f" stroke-width="3.5" stroke-linecap="round" stroke-linejoin="round"><path d='M32 58V24a5.5 5.5 0 0 1 11 0V15a5.5 5.5 0 0 1 11 0v4a5.5 5.5 0 0 1 11 0v11a5.5 5.5 0 0 1 11 0v36q0 26-24 26q-15 0-23-14L16 57c-4-8 4-12 9-7z' fill='#f7d774'/><path d='M43 24v24M54 19v28M65 30v19M84 18q7 7 7 17M21 18q-7 7-7 17'/></svg><text x="255" y="152">hello</text>
<svg x="370" y="15" width="110" height="110" viewBox="0 0 100 100" fill="none" stroke="#33414f" stroke-width="3.5" stroke-linecap="round" stroke-linejoin="round"><path d='M22 14h56q14 0 14 14v28q0 14-14 14H48L27 89V70h-5Q8 70 8 56V28q0-14 14-14z' fill='#d5ecf7'/><path d='M31 42h.1M50 42h.1M69 42h.1' stroke-width='10'/></svg><text x="425" y="152">talk</text>
<svg x="540" y="15" width="110" height="110" viewBox="0 0 100 100" fill="none" stroke="#33414f" stroke-width="3.5" stroke-linecap="round" stroke-linejoin="round"><circle cx='50' cy='50' r='41' fill='#9ccbe8'/><circle cx='50' cy='50' r='32' fill='#fff'/><path d='M50 31v19l13 9M50 19v4M50 77v4M19 50h4M77 50h4'/></svg><text x="595" y="152">wait</text>
<svg x="710" y="15" width="110" height="110" viewBox="0 0 100 100" fill="none" stroke="#33414f" stroke-width="3.5" stroke-linecap="round" stroke-linejoin="round"><path d='M45 68h10v18H45z' fill='#cfd8df'/><path d='M27 93q0-8 23-8t23 8z' fill='#cfd8df'/><rect x='28' y='7' width='44' height='52' rx='12' fill='#ee9f94'/><rect x='21' y='55' width='58' height='15' rx='7' fill='#ee9f94'/><path d='M21 62h-6V43M79 62h6V43'/><path d='M10 42h14M76 42h14' stroke-width='7'/></svg><text x="765" y="152">chair</text>
<svg x="880" y="15" width="110" height="110" viewBox="0 0 100 100" fill="none" stroke="#33414f" stroke-width="3.5" stroke-linecap="round" stroke-linejoin="round"><path d='M39 39Q18 50 10 86q40 13 80 0Q82 50 61 39z' fill='#9ccbe8'/><circle cx='50' cy='25' r='18' fill='#f7d774'/><path d='M43 22v1M57 22v1M44 31q6 5 12 0M37 60l-4 29M63 60l4 29'/></svg><text x="935" y="152">cape</text>
<svg x="30" y="185" width="110" height="110" viewBox="0 0 100 100" fill="none" stroke="#33414f" stroke-width="3.5" stroke-linecap="round" stroke-linejoin="round"><rect x='44' y='66' width='12' height='29' rx='6' fill='#c4b2e3'/><ellipse cx='50' cy='38' rx='30' ry='33' fill='#c4b2e3'/><ellipse cx='50' cy='38' rx='21' ry='24' fill='#e9f6fc'/><path d='M39 37l13-13M46 48l14-14'/></svg><text x="85" y="322">mirror</text>
<svg x="200" y="185" width="110" height="110" viewBox="0 0 100 100" fill="none" stroke="#33414f" stroke-width="3.5" stroke-linecap="round" stroke-linejoin="round"><g transform='rotate(-25 50 50)'><path d='M12 45v23M21.5 45v23M31 45v23M40.5 45v23M50 45v23M59.5 45v23M69 45v23M78.5 45v23M88 45v23' stroke-width='4.5'/><path d='M10 47v-6q0-11 11-11h58q11 0 11 11v6z' fill='#8fd0bf'/></g></svg><text x="255" y="322">comb</text>
<svg x="370" y="185" width="110" height="110" viewBox="0 0 100 100" fill="none" stroke="#33414f" stroke-width="3.5" stroke-linecap="round" stroke-linejoin="round"><path d='M38 55Q22 40 17 17q33-19 66 0q-5 23-21 38z' fill='#fbeec6'/><path d='M44 48L35 23M50 48V20M56 48l9-25'/><path d='M40 63q4 9-3 20q-3 11 13 11t13-11q-7-11-3-20z' fill='#e3b587'/><rect x='35' y='54' width='30' height='10' rx='4' fill='#cfd8df'/></svg><text x="425" y="322">brush</text>
<svg x="540" y="185" width="110" height="110" viewBox="0 0 100 100" fill="none" stroke="#33414f" stroke-width="3.5" stroke-linecap="round" stroke-linejoin="round"><path d='M29 38h16q13 16 13 30v18q0 7-7 7H23q-7 0-7-7V68q0-14 13-30z' fill='#9ccbe8'/><path d='M29 38V27h-8q-2-15 12-15h28v13H45v13z' fill='#8fd0bf'/><path d='M51 26q1 9 8 14'/><path d='M71 13l18-7M72 19h20M71 25l18 8' stroke='#4f97c7' stroke-dasharray='3 7'/></svg><text x="595" y="322">spray</text>
<svg x="710" y="185" width="110" height="110" viewBox="0 0 100 100" fill="none" stroke="#33414f" stroke-width="3.5" stroke-linecap="round" stroke-linejoin="round"><path d='M50 20q0-12 14-12h24' stroke-width='6'/><path d='M24 42q2-23 26-23t26 23z' fill='#cfd8df'/><path d='M31 53l-10 39M44 53l-4 39M56 53l4 39M69 53l10 39' stroke='#4f97c7' stroke-width='4.5' stroke-dasharray='6 10'/></svg><text x="765" y="322">wash</text>
<svg x="880" y="185" width="110" height="110" viewBox="0 0 100 100" fill="none" stroke="#33414f" stroke-width="3.5" stroke-linecap="round" stroke-linejoin="round"><path d='M29 12h20v16H29z' fill='#fff'/><rect x='17' y='26' width='44' height='67' rx='13' fill='#f3bdd0'/><path d='M39 44q-20 28 0 28t0-28z' fill='#fff'/><g fill='#e9f6fc'><circle cx='79' cy='23' r='12'/><circle cx='78' cy='53' r='7'/><circle cx='86' cy='73' r='5'/></g></svg><text x="935" y="322">shampoo</text>
<svg x="30" y="355" width="110" height="110" viewBox="0 0 100 100" fill="none" stroke="#33414f" stroke-width="3.5" stroke-linecap="round" stroke-linejoin="round"><path d='M7 19h86' stroke-width='6'/><path d='M34 20h44v70H34z' fill='#6fb5a3'/><path d='M22 78V20q0-8 8-8h40q8 0 8 8H68v58z' fill='#a9dece'/><path d='M22 59h46M22 68h46'/></svg><text x="85" y="492">towel</text>
<svg x="200" y="355" width="110" height="110" viewBox="0 0 100 100" fill="none" stroke="#33414f" stroke-width="3.5" stroke-linecap="round" stroke-linejoin="round"><path d='M22 50l-3 35q0 8 8 8t9-8l7-35z' fill='#a590cf'/><path d='M31 13l37 10v24L31 59a23 23 0 0 1 0-46z' fill='#c4b2e3'/><circle cx='31' cy='36' r='9' fill='#fff'/><path d='M77 23q5-5 9-2t8-3M77 35q5-4 9 0t8 0M77 47q5-1 9 3t8 2' stroke='#4f97c7'/></svg><text x="255" y="492">dryer</text>
<svg x="370" y="355" width="110" height="110" viewBox="0 0 100 100" fill="none" stroke="#33414f" stroke-width="3.5" stroke-linecap="round" stroke-linejoin="round"><path d='M59 68L42 49Q28 28 29 7l36 57z' fill='#cfd8df'/><path d='M41 68l17-19Q72 28 71 7L35 64z' fill='#e8edf1'/><g fill='#ee9f94'><circle cx='30' cy='77' r='16'/><circle cx='70' cy='77' r='16'/></g><g fill='#fff'><circle cx='30' cy='77' r='7'/><circle cx='70' cy='77' r='7'/></g><path d='M50 48h.1' stroke-width='5'/></svg><text x="425" y="492">scissors</text>
<svg x="540" y="355" width="110" height="110" viewBox="0 0 100 100" fill="none" stroke="#33414f" stroke-width="3.5" stroke-linecap="round" stroke-linejoin="round"><path d='M32 8v10M41 8v10M50 8v10M59 8v10M68 8v10'/><path d='M31 17h38v14H31z' fill='#cfd8df'/><path d='M30 30h40l-4 49q-1 15-16 15T34 79z' fill='#9ccbe8'/><rect x='44' y='47' width='12' height='22' rx='6' fill='#fff'/><path d='M19 22l-6 7 6 7-6 7M81 22l6 7-6 7 6 7'/></svg><text x="595" y="492">clippers</text>
<svg x="710" y="355" width="110" height="110" viewBox="0 0 100 100" fill="none" stroke="#33414f" stroke-width="3.5" stroke-linecap="round" stroke-linejoin="round"><path d='M29 44q-4-14 12-17q11-3 11-16q17 10 13 21q9 3 6 12z' fill='#a9dece'/><rect x='18' y='52' width='64' height='39' rx='10' fill='#c4b2e3'/><rect x='21' y='43' width='58' height='10' rx='3' fill='#fff'/><ellipse cx='50' cy='72' rx='17' ry='8' fill='#fff'/></svg><text x="765" y="492">gel</text>
<svg x="880" y="355" width="110" height="110" viewBox="0 0 100 100" fill="none" stroke="#33414f" stroke-width="3.5" stroke-linecap="round" stroke-linejoin="round"><path d='M15 58V48a35 37 0 0 1 70 0v10h-8V48a27 28 0 0 0-54 0v10z' fill='#cfd8df'/><g fill='#8fd0bf'><rect x='8' y='52' width='25' height='38' rx='11'/><rect x='67' y='52' width='25' height='38' rx='11'/></g></svg><text x="935" y="492">headphones</text>
<svg x="30" y="525" width="110" height="110" viewBox="0 0 100 100" fill="none" stroke="#33414f" stroke-width="3.5" stroke-linecap="round" stroke-linejoin="round"><rect x='6' y='18' width='88' height='64' rx='9' fill='#9ccbe8'/><rect x='15' y='27' width='70' height='46' rx='2' fill='#fff'/><path d='M42 38v24l21-12z' fill='#ee9f94'/></svg><text x="85" y="662">tablet</text>
<svg x="200" y="525" width="110" height="110" viewBox="0 0 100 100" fill="none" stroke="#33414f" stroke-width="3.5" stroke-linecap="round" stroke-linejoin="round"><path d='M6 27h88v57H6z' fill='#ee9f94'/><path d='M50 25Q34 13 14 18v56q20-4 36 8q16-12 36-8V18q-20-5-36 7z' fill='#fff'/><path d='M50 25v57M23 34q10 0 18 4M23 47q10 0 18 4M77 34q-10 0-18 4M77 47q-10 0-18 4'/></svg><text x="255" y="662">book</text>
<svg x="370" y="525" width="110" height="110" viewBox="0 0 100 100" fill="none" stroke="#33414f" stroke-width="3.5" stroke-linecap="round" stroke-linejoin="round"><g fill='#e3b587'><circle cx='30' cy='16' r='10'/><circle cx='70' cy='16' r='10'/><circle cx='24' cy='61' r='9'/><circle cx='76' cy='61' r='9'/><ellipse cx='50' cy='70' rx='22' ry='21'/><circle cx='31' cy='85' r='10'/><circle cx='69' cy='85' r='10'/><ellipse cx='50' cy='34' rx='25' ry='22'/></g><ellipse cx='50' cy='43' rx='10' ry='8' fill='#fbeec6'/><path d='M40 29h.1M60 29h.1M50 41h.1' stroke-width='6'/></svg><text x="425" y="662">toy</text>
<svg x="540" y="525" width="110" height="110" viewBox="0 0 100 100" fill="none" stroke="#33414f" stroke-width="3.5" stroke-linecap="round" stroke-linejoin="round"><circle cx='50' cy='50' r='40' fill='#9ccbe8'/><path d='M50 10C18 30 18 70 50 90C82 70 82 30 50 10z' fill='#f7d774'/><path d='M50 10C39 30 39 70 50 90C61 70 61 30 50 10z' fill='#ee9f94'/></svg><text x="595" y="662">ball</text>
<svg x="710" y="525" width="110" height="110" viewBox="0 0 100 100" fill="none" stroke="#33414f" stroke-width="3.5" stroke-linecap="round" stroke-linejoin="round"><path d='M24 29h52l-7 64H31z' fill='#fff'/><path d='M26.5 50h47L69 93H31z' fill='#9ccbe8'/><path d='M49 78l9-64 18-6' stroke-width='5'/></svg><text x="765" y="662">drink</text>
<svg x="880" y="525" width="110" height="110" viewBox="0 0 100 100" fill="none" stroke="#33414f" stroke-width="3.5" stroke-linecap="round" stroke-linejoin="round"><path d='M50 32C20 16 6 44 16 68q13 31 34 22q21 9 34-22C94 44 80 16 50 32z' fill='#ee9f94'/><path d='M50 32q0-13-7-21'/><path d='M52 22Q56 5 74 8Q70 25 52 22z' fill='#a9d69a'/></svg><text x="935" y="662">snack</text>
<svg x="30" y="695" width="110" height="110" viewBox="0 0 100 100" fill="none" stroke="#33414f" stroke-width="3.5" stroke-linecap="round" stroke-linejoin="round"><circle cx='37' cy='50' r='31' fill='#f7d774'/><path d='M21 43q5 6 10 0M42 43q5 6 10 0'/><circle cx='44' cy='63' r='5' fill='#fff'/><path d='M73 53h11c12 0 10-16 0-12M72 63h22M67 73h17c12 0 10 16 0 12' stroke='#4f97c7'/></svg><text x="85" y="832">breathe</text>
<svg x="200" y="695" width="110" height="110" viewBox="0 0 100 100" fill="none" stroke="#33414f" stroke-width="3.5" stroke-linecap="round" stroke-linejoin="round"><g fill='#8fd0bf'><path d='M21 68C8 24 46 10 44 52l-2 16zM22 77h19q1 16-9 16t-10-16z'/><path d='M79 52C92 8 54-6 56 36l2 16zM78 61H59q-1 16 9 16t10-16z'/></g></svg><text x="255" y="832">walk</text>
<svg x="370" y="695" width="110" height="110" viewBox="0 0 100 100" fill="none" stroke="#33414f" stroke-width="3.5" stroke-linecap="round" stroke-linejoin="round"><circle cx='50' cy='50' r='41' fill='#a9dece'/><g fill='#fff'><rect x='32' y='30' width='13' height='40' rx='4'/><rect x='55' y='30' width='13' height='40' rx='4'/></g></svg><text x="425" y="832">pause</text>
<svg x="540" y="695" width="110" height="110" viewBox="0 0 100 100" fill="none" stroke="#33414f" stroke-width="3.5" stroke-linecap="round" stroke-linejoin="round"><circle cx='50' cy='50' r='41' fill='#f6cdc7'/><path d='M34 34l32 32M66 34L34 66' stroke-width='8'/></svg><text x="595" y="832">no</text>
<svg x="710" y="695" width="110" height="110" viewBox="0 0 100 100" fill="none" stroke="#33414f" stroke-width="3.5" stroke-linecap="round" stroke-linejoin="round"><path d='M50 7l14 27 30 5-22 22 5 30-27-14-27 14 5-30L6 39l30-5z' fill='#f7d774'/><path d='M43 47v2M57 47v2M42 58q8 8 16 0'/></svg><text x="765" y="832">sticker</text>
<svg x="880" y="695" width="110" height="110" viewBox="0 0 100 100" fill="none" stroke="#33414f" stroke-width="3.5" stroke-linecap="round" stroke-linejoin="round"><rect x='6' y='22' width='82' height='48' rx='5' fill='#a9d69a'/><circle cx='47' cy='46' r='12' fill='#fff'/><path d='M19 46h.1M75 46h.1' stroke-width='6'/><circle cx='76' cy='72' r='17' fill='#f7d774'/><circle cx='76' cy='72' r='8'/></svg><text x="935" y="832">pay</text>
<svg x="30" y="865" width="110" height="110" viewBox="0 0 100 100" fill="none" stroke="#33414f" stroke-width="3.5" stroke-linecap="round" stroke-linejoin="round"><circle cx='50' cy='54' r='38' fill='#f7d774'/><path d='M12 50C8-4 92-4 88 50Q72 44 65 29Q45 45 12 50z' fill='#a9794f'/><path d='M37 55v3M63 55v3' stroke-width='6'/><path d='M35 70q15 14 30 0'/></svg><text x="85" y="1002">smile</text>
<svg x="200" y="865" width="110" height="110" viewBox="0 0 100 100" fill="none" stroke="#33414f" stroke-width="3.5" stroke-linecap="round" stroke-linejoin="round"><path d='M19 46h62v45H19z' fill='#fbeec6'/><path d='M7 48L50 9l43 39z' fill='#ee9f94'/><path d='M29 91V61h18v30z' fill='#9ccbe8'/><path d='M57 61h15v15H57z' fill='#fff'/></svg><text x="255" y="1002">home</text>
</svg>
