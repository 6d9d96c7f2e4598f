// The terms in which it's claimed which homes count against a link. None of this runs.
part of counting

// The roof has no working route without the link, and that link would give it one, or is among the
// fewest repairs that would, or every planned route needs it.
spec fn depends_on(roof: Int, link: Int, all_links: [Link], network: Valley) -> Bool {
  not has_route(network, all_links, :today_without(link), roof)
    and (has_route(network, all_links, :today_with(link), roof)
      or is_among_fewest_repairs(network, all_links, link, roof)
      or (has_route(network, all_links, :all_mended, roof)
        and not has_route(network, all_links, :all_mended_without(link), roof)))
}

// The links that would be left if every `partner:` line that isn't named back were deleted.
spec fn without_leftovers(all_links: [Link]) -> [Link] {
  all_links.filter(link => link.is_named_back())
}

// Where the link at this position would then be.
spec fn kept_position(all_links: [Link], at: Int) -> Int {
  without_leftovers(all_links.first_items(max(at, 0))).size
}

// The roof depends on the link as the files stand, or would if those lines were deleted.
pub spec fn counts_against(roof: Int, at: Int, all_links: [Link], network: Valley) -> Bool {
  link = all_links.get(at) else return false
  kept_at = kept_position(all_links, at)
  depends_on(roof, at, all_links, network)
    or (link.is_named_back() and depends_on(roof, kept_at, without_leftovers(all_links), network))
}

pub spec fn homes_under(chosen: [Size], all_roofs: [Roof]) -> Int {
  chosen.sum(at => if all_roofs.get(at) is some(roof) { Int(roof.homes) } else { 0 })
}
