// The top of each of a tomb's screens.
import ../../src/tombs { TombDetails }

pub view TombHeader(tomb: TombDetails, subtitle: Str, children: view()) {
  <title>"{tomb.name} · {subtitle}"</title>
  <header>
    <hgroup><h1>{tomb.name}</h1><p>{subtitle}</p></hgroup>
    children()
  </header>
}
