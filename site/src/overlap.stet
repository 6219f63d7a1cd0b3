// The app's emblem is two circles, of which only the part that they share is filled in.
pub view Overlap(is_apart: Bool = false) {
  <svg class="overlap" viewBox="0 0 64 44" aria-hidden="true">
    <circle cx={if is_apart { 10 } else { 22 }} cy="22" r="20"/>
    <circle cx={if is_apart { 54 } else { 42 }} cy="22" r="20" class="theirs"/>
    if not is_apart { <path d="M32 4.68a20 20 0 0 1 0 34.64a20 20 0 0 1 0-34.64"/> }
  </svg>
}
