// Bishop the cat, awake on the floor and asleep on the glass.

pub view SittingCat() {
  <svg class="sitting" viewBox="0 0 100 100" aria-hidden="true">
    <path class="fur tail" d="M66 97Q97 99 95 76Q94 66 90 60Q86 55 83 60Q82 63 86 72Q91 89 68 88Z"/>
    <path class="fur" d="M33 44Q17 68 22 88Q24 98 34 98H62Q72 98 74 88Q79 68 63 44Z"/>
    <path class="bib" d="M38 50Q36 70 48 78Q60 70 58 50Z"/>
    <path class="stripes" d="M25 68l7 3M23 77l8 2M71 68l-7 3M73 77l-8 2"/>
    <path class="line" d="M36 78V92Q33 98 40 98M60 78V92Q63 98 56 98M48 82V98"/>
    <path
      class="fur"
      d="M26 24L25 3 40 13Q48 11 56 13L71 3 70 24Q77 36 68 46Q48 58 28 46Q19 36 26 24Z"
    />
    <path class="pink" d="M29 10L30 20 36 15ZM67 10L66 20 60 15ZM45 37H51L48 41Z"/>
    <path class="stripes" d="M48 15v7M42 16l1 5M54 16l-1 5"/>
    <g class="eyes">
      <path class="iris" d="M32 31Q37 24 43 32Q37 37 32 31ZM64 31Q59 24 53 32Q59 37 64 31Z"/>
      <path class="line" d="M38 29v4M58 29v4"/>
    </g>
    <path class="line" d="M48 41Q46 46 42 44M48 41Q50 46 54 44"/>
    <path class="whiskers" d="M35 40L14 37M35 43L16 47M61 40L82 37M61 43L80 47"/>
  </svg>
}

pub view SleepingCat() {
  <svg class="sleeping" viewBox="0 0 120 100" aria-hidden="true">
    <path class="tail" d="M98 58Q116 72 104 88Q96 97 84 95Q78 92 83 88Q106 86 92 68Z"/>
    <path class="body" d="M34 44Q46 18 76 20Q106 24 106 54Q106 74 82 74H24Q14 74 18 66Z"/>
    <path d="M10 46L6 24 23 35Q30 32 37 34L50 20 52 43Q57 66 32 70Q6 70 10 46Z"/>
    <path class="lids" d="M17 53q5 4 10-1M36 51q5 4 10-2"/>
    <text x="22" y="18">"z z"</text>
  </svg>
}
