// The app's emblem is two circles, of which only the part that they share is filled in.
pub view Overlap() {
  <svg class="overlap" viewBox="0 0 64 44" aria-hidden="true">
    <circle cx="22" cy="22" r="20"/>
    <circle cx="42" cy="22" r="20" class="theirs"/>
    <path d="M32 4.68a20 20 0 0 1 0 34.64a20 20 0 0 1 0-34.64"/>
  </svg>
}
