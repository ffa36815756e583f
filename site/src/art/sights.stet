// The sights, as silhouettes. Each stands on the origin, in a box that's 120 wide and 100 high.
import ../story/cast { Sight }

table outline(sight: Sight) -> Str {
  :aqueduct   => "M-60 0v-66H60V0H50v-32a13 13 0 0 0-26 0V0H13v-32a13 13 0 0 0-26 0V0h-11v-32a13 13 0 0 0-26 0V0z"
  :castle     => "M-52 0v-62h7v7h7v-7h7v7h7v-7h6v24h5v-30h-4L0-100l17 32h-4v30h5v-24h6v7h7v-7h7v7h7v-7h7V0z"
  :forest     => "M-4 0v-14h-24l16-26h-9l14-24h-7L0-96l14 32H7l14 24h-9l16 26H4V0zM-43 0v-10h-17l12-22h-6l14-34 14 34h-6l12 22h-17V0zM37 0v-10H20l12-24h-6l14-38 14 38h-6l12 24H43V0z"
  :funfair    => "M-28 0L0-62 28 0h-8L0-44-20 0z"
  :lighthouse => "M-44 0l12-10h14l8-56h-6v-6h6v-15h-4L0-100l14 13h-4v15h6v6h-6l8 56h12L44 0z"
  :volcano    => "M-60 0Q-28-24-14-62l10 4 8-4 10 1Q28-24 60 0z"
  :windmill   => "M-22 0l9-56L0-70l13 14 9 56zM0-58l-36-30 10-12zM0-58l30-36 12 10zM0-58l40 28-10 12zM0-58l-32 36-12-10z"
}

table lights(sight: Sight) -> Str {
  :aqueduct   => "M-54-59H54v3H-54z"
  :castle     => "M-3-60h6v11h-6zM-38-42h6v10h-6zM32-42h6v10h-6zM-8 0v-14a8 8 0 0 1 16 0V0z"
  :forest     => "M-6-36h4v4h-4zM2-36h4v4H2z"
  :funfair    => "M-5-100H5v10H-5zM35-60h10v10H35zM-45-60h10v10h-10zM23-88h10v10H23zM-33-88h10v10h-10zM23-32h10v10H23zM-33-32h10v10h-10z"
  :lighthouse => "M-6-85H6v11H-6zM16-81l42-10v22zM-16-81l-42-10v22z"
  :volcano    => "M-8-64l-14-24 16 12L0-98l6 22 16-12L8-64zM-5-56h8l4 20-6-6-5 14z"
  :windmill   => "M-5 0v-14a5 5 0 0 1 10 0V0z"
}

pub view Landmark(sight: Sight) {
  <path d={outline(sight)} fill="currentColor"/>
  if sight == :funfair {
    <g fill="none" stroke="currentColor" stroke-width="4">
      <circle cy="-55" r="40"/>
      <path d="M0-95v80M-40-55h80M-28-83l56 56M28-83l-56 56"/>
    </g>
  }
  <path d={lights(sight)} fill="#f0b84f"/>
}
