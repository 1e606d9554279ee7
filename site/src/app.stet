import ./art/living_room { LivingRoom }

view Page() {
  <main>
    <svg viewBox="0 70 1190 560" role="img" aria-label="The living room">
      <LivingRoom minutes={420} dusk={0.0} searched={none} evidence={:sofa}/>
    </svg>
  </main>
}
