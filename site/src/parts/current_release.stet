import ../store

pub view CurrentRelease() {
  if store.current_release is some(current) {
    <p class="current-release">"Testing release " <a href="/releases">{current.name}</a></p>
  }
}
