// The small pictures of what guests offer and hope for. Each has its own shape and its own color.
import ../rules/cards { Thing }

pub view Picture(thing: Thing) {
  <svg
    class="picture"
    data-thing={thing.name}
    viewBox="0 0 48 48"
    aria-hidden="true"
    stroke="#3a2440"
    stroke-width="2"
  >
    match thing {
      :cake => {
        <path d="M8 24h32v18h-32z" fill="#a9673f"/>
        <path
          d="M7 23q0-5 5-5h24q5 0 5 5v5q-4 7-8.5 0q-4 7-8.5 0q-4 7-8.5 0q-4 7-8.5 0z"
          fill="#ff9ec0"
        />
        <circle cx="24" cy="13" r="5" fill="#e5384f"/>
        <path d="M4 43h40M24 8q1-4 5-5" fill="none"/>
      }
      :music => {
        <path d="M17 10l25-6v29h-4v-18l-17 4v19h-4z" fill="#8a5cd6"/>
        <ellipse cx="13" cy="38" rx="8" ry="6.5" fill="#8a5cd6"/>
        <ellipse cx="34" cy="33" rx="8" ry="6.5" fill="#8a5cd6"/>
      }
      :flowers => {
        <path d="M24 26v19M24 44q-13 0-15-13q13 1 15 13q13 0 15-13q-13 1-15 13z" fill="#59b35b"/>
        <path d="M12 5l7 6l5-8l5 8l7-6v11q0 12-12 12t-12-12z" fill="#ee4545"/>
      }
      :sailing => {
        <path d="M26 3q15 12 16 27h-16z" fill="#fff"/>
        <path d="M21 10v20h-14z" fill="#8fd0f5"/>
        <path d="M3 34h42q-3 10-11 10h-20q-8 0-11-10z" fill="#2f7fd6"/>
      }
      :stories => {
        <path d="M2 14h44v27h-18q-4 3-8 0h-18z" fill="#2f9455"/>
        <path d="M24 13q-8-7-18-4v26q10-2 18 4q8-6 18-4v-26q-10-3-18 4v26" fill="#fffaf0"/>
        <path d="M11 17l8 2M11 23l8 2M11 29l8 2M37 17l-8 2M37 23l-8 2M37 29l-8 2" stroke="#2f9455"/>
      }
      :tea => {
        <path d="M35 23q10-2 9 5t-12 7" fill="none" stroke-width="3"/>
        <path d="M6 19h31q0 22-15.5 22t-15.5-22z" fill="#35c2b5"/>
        <path d="M4 41h35q-2 4-7 4h-21q-5 0-7-4z" fill="#fff"/>
        <path d="M16 14q-4-3 0-6t0-5M26 14q-4-3 0-6t0-5" fill="none"/>
      }
      :stars => <path
        d="M24 3l6.5 13.5l14.5 2l-10.5 10.5l2.5 15l-13-7l-13 7l2.5-15l-10.5-10.5l14.5-2z"
        fill="#ffd12e"
      />
      :painting => {
        <path
          d="M24 5q20 0 21 17q0 9-10 8q-7-1-5 6q2 8-8 8q-19-2-19-20q2-19 21-19z"
          fill="#e9c08b"
        />
        <g stroke-width="8">
          <path d="M33 17v.1" stroke="#e5384f"/>
          <path d="M21 13v.1" stroke="#2f7fd6"/>
          <path d="M12 22v.1" stroke="#2f9455"/>
          <path d="M16 34v.1" stroke="#fff"/>
        </g>
      }
      :kittens => {
        <path d="M7 22l1-17l11 8h10l11-8l1 17q7 21-17 21t-17-21z" fill="#8d93a8"/>
        <path d="M17 25v2M31 25v2" stroke-width="4"/>
        <path
          d="M24 32q-1 6-5 4M24 32q1 6 5 4M1 30l9 2M2 38l9-2M47 30l-9 2M46 38l-9-2"
          fill="none"
          stroke-width="1.6"
        />
        <path d="M24 32v.1" stroke="#ff9ec0" stroke-width="4.5"/>
      }
      :kites => {
        <path d="M17 34q-10 0-7 6t-7 5" fill="none"/>
        <path d="M41 4l3 21l-27 9l3-28z" fill="#ff8a2b"/>
        <path d="M41 4l-9 11.5l-12-9.5zM32 15.5l12 9.5l-27 9z" fill="#ffd9a3"/>
      }
    }
  </svg>
}
