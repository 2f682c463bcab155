// The worksheet's state, and what the maker can do to it. There are no ports here.
import ./design { Design }

pub table Page | title: Str {
  cuts         | "Cuts"
  rail_holes   | "Rail holes"
  flags        | "Flags"
}

pub data App { chair: Design, page: Page = :cuts }

pub fn App.turn_page(edit self, step: Int) {
  @page = Page.all[(Int(@page) + step).floor_mod(Page.all.size)]
}
