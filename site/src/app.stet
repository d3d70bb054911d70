import ./creature { Creature, GuestFace }
import ./figure { Figure }
import ./star { Star }

view Page() {
  <main class="dark">
    <svg class="pool" viewBox="-400 -400 800 800" width="600" role="img" aria-label="The guest">
      <Creature figure={Figure.of(Star.ambassador())}><GuestFace/></Creature>
    </svg>
  </main>
}
