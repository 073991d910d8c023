import ./views/blueprint { Blueprint }

view Page() {
  <div class="page light">
    <header class="masthead">
      <h1>"The River's Lost Property"</h1>
    </header>
    <main>
      <Blueprint/>
    </main>
  </div>
}
