import ./views/blueprint { Blueprint }
import ./views/letters { Letters }

view Page() {
  <div class="page light">
    <header class="masthead">
      <h1>"The River's Lost Property"</h1>
    </header>
    <main>
      <div class="column">
        <Blueprint/>
      </div>
      <div class="column">
        <Letters/>
      </div>
    </main>
  </div>
}
