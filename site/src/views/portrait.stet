import ../talk/relatives { Relative }

pub view Portrait(relative: Relative) {
  <svg viewBox="0 0 80 80" aria-hidden="true" stroke-linecap="round">
    match relative {
      :dot => <Dot/>
      :len => <Len/>
      :monty => <Monty/>
    }
  </svg>
}

view Head(wall: Literal, coat: Literal) {
  <rect width="80" height="80" fill={wall}/>
  <ellipse cx="40" cy="84" rx="30" ry="24" fill={coat}/>
  <ellipse cx="40" cy="41" rx="17" ry="21" fill="#e9b993"/>
  <path d="M33 39v1M47 39v1" stroke="#29231c" stroke-width="3"/>
  <path d="M40 41l-2 7h3" fill="none" stroke="#b9835d" stroke-width="1.5"/>
}

view Dot() {
  <Head wall="#e7a5b4" coat="#2f7772"/>
  for i, (x, y) in [(22, 33), (25, 23), (34, 18), (46, 18), (55, 23), (58, 33)] key i {
    <circle cx={x} cy={y} r="8" fill="#8d78b5"/>
  }
  <path
    d="M25 35l13 2q0 8 -6 8t-7 -10M55 35l-13 2q0 8 6 8t7 -10M38 38h4"
    fill="none"
    stroke="#741d1b"
    stroke-width="1.5"
  />
  <ellipse cx="40" cy="54" rx="3" ry="2.5" fill="#b5302a"/>
  <path d="M27 64q13 14 26 0" fill="none" stroke="#fffaf0" stroke-width="4" stroke-dasharray="0 5"/>
}

view Len() {
  <Head wall="#a9c49c" coat="#7b5232"/>
  <path d="M20 31q-2 -17 21 -16q21 0 19 13l6 4q-24 -5 -46 -1" fill="#535c4c"/>
  <path d="M29 34l8 2M51 34l-8 2M23 35v8M57 35v8" stroke="#f4f1ea" stroke-width="3.5"/>
  <path d="M34 55q6 -3 12 0" fill="none" stroke="#7a4a35" stroke-width="1.8"/>
  <path d="M31 61l9 15l9 -15q-9 4 -18 0" fill="#f4f1ea"/>
}

view Monty() {
  <Head wall="#9dbfdc" coat="#6b2447"/>
  <path d="M22 40q-7 -24 16 -25q14 -8 19 6q6 6 1 19q-2 -12 -9 -14q-22 8 -27 14" fill="#3a3038"/>
  <path
    d="M40 50q-10 5 -13 -2M40 50q10 5 13 -2M44 33q4 -3 7 0"
    fill="none"
    stroke="#3a3038"
    stroke-width="2.4"
  />
  <path d="M37 56q3 2 6 0" fill="none" stroke="#7a4a35" stroke-width="1.5"/>
  <path d="M29 62l22 11v-11l-22 11z" fill="#f4c76a"/>
}
