view Page() {
  <main class="flow narrow"><h1>"Nothing to Lean On"</h1></main>
}
