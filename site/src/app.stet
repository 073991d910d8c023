import ./views/blueprint { Blueprint }
import ./views/keeper { Keeper }
import ./views/letters { Letters }
import ./views/tags { Tags }

view Page() {
  <div class="page light">
    <header class="masthead">
      <h1>"The River's Lost Property"</h1>
    </header>
    <main>
      <div class="column">
        <Blueprint/>
        <Tags/>
      </div>
      <div class="column">
        <Keeper/>
        <Letters/>
      </div>
    </main>
  </div>
}
