import ./office
import ./views/blueprint { Blueprint }
import ./views/finale { Finale }
import ./views/keeper { Keeper }
import ./views/letters { Letters }
import ./views/tags { Tags }

view Page() {
  <div class="page light">
    <header class="masthead">
      <h1>"The River's Lost Property"</h1>
    </header>
    <main>
      <div class="column">
        <Blueprint/>
        <Tags/>
      </div>
      <div class="column">
        if office.is_all_traced { <Finale/> }
        if not office.is_liar_caught { <Keeper/> }
        <Letters/>
      </div>
    </main>
  </div>
}
