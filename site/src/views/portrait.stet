// A medallion for each seat. The player is shown by their cup of tea.
import ../rules/seats { Seat }

pub view Portrait(seat: Seat) {
  <svg
    viewBox="0 0 64 64"
    stroke="#1a1420"
    stroke-width="1.4"
    stroke-linejoin="round"
    stroke-linecap="round"
    fill="none"
    aria-hidden="true"
  >
    match seat {
      0 => <Teacup/>
      1 => <Odile/>
      2 => <Barnaby/>
      3 => <Wren/>
    }
  </svg>
}

view Bust(skin: Literal, coat: Literal) {
  <path d="M8 66Q10 50 26 48H38Q54 50 56 66Z" fill={coat}/>
  <path d="M25 48L32 59 39 48 36 43H28Z" fill="#faf2df"/>
  <ellipse cx="32" cy="32" rx="13" ry="15" fill={skin}/>
  <path d="M26.5 32v.6M37.5 32v.6" stroke-width="2.6"/>
}

view Odile() {
  <circle cx="32" cy="12" r="7" fill="#dcd8e4"/>
  <Bust skin="#f3cfb3" coat="#5b3a73"/>
  <path d="M18.5 32Q15 15 32 15Q49 15 45.5 32Q42 24 32 21Q22 24 18.5 32Z" fill="#dcd8e4"/>
  <circle cx="26.5" cy="32.5" r="4.2"/>
  <circle cx="37.5" cy="32.5" r="4.2"/>
  <path d="M31 32h2M29 41q3 2 6 0"/>
}

view Barnaby() {
  <Bust skin="#e8b08a" coat="#3d4a3a"/>
  <path d="M20 23Q19 7 32 7Q45 7 44 23Z" fill="#43302b"/>
  <path d="M14 22Q32 19 50 22Q50 27 32 25.5Q14 27 14 22Z" fill="#5c4339"/>
  <path
    d="M32 37Q27 35 24 39Q21 40 19 37Q21 45 32 40Q43 45 45 37Q43 40 40 39Q37 35 32 37Z"
    fill="#a5502a"
  />
}

view Wren() {
  <path d="M15 44Q10 12 32 12Q54 12 49 44Q32 50 15 44Z" fill="#2a1c26"/>
  <Bust skin="#b97d56" coat="#1f5560"/>
  <path d="M18 29Q19 14 32 14Q45 14 46 29Q32 24 18 29Z" fill="#2a1c26"/>
  <path d="M42 22Q40 8 51 7Q52 18 42 22Z" fill="#faf2df"/>
  <path d="M17 23Q32 18 47 23V27Q32 22 17 27Z" fill="#e9c27a"/>
  <path d="M28.5 40q4.5 3 8-1"/>
}

view Teacup() {
  <ellipse cx="32" cy="49" rx="20" ry="4.5" fill="#faf2df"/>
  <path d="M45 32q10-1 8 6q-2 5-11 5" stroke-width="2.5"/>
  <path d="M17 29Q17 48 32 48Q47 48 47 29Z" fill="#faf2df"/>
  <ellipse cx="32" cy="29" rx="15" ry="3.5" fill="#a5502a"/>
  <path d="M27 21q-3-3 0-6t0-6M36 21q-3-3 0-6t0-6" stroke="#faf2df" stroke-width="2"/>
}
