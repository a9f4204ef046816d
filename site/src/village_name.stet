// Villages' names, in their own colors.
import ./roads { Village }
import ./session

pub view VillageName(village: Village) {
  <b class="village-name village-{village}">{session.country.name(village)}</b>
}

pub view RouteName(route: [Village]) {
  for i, village in route key i {
    if i > 0 { " → " }
    <VillageName village={village}/>
  }
}
