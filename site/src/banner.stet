// The large message that says where a pair stands.
import ./overlap { Overlap }

pub view Banner(heading: Str, is_apart: Bool = false, children: view()) {
  <div class="banner" role="status">
    <Overlap is_apart={is_apart}/>
    <h2>{heading}</h2>
    <p class="muted">children()</p>
  </div>
}
