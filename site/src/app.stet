import ./dining_room { DiningRoom }
import ./week { Night }

view Page() {
  live evening = Night.thursday.evening()

  <main class="dark">
    <DiningRoom menu={@evening.menu} now={@evening.start}/>
  </main>
}
