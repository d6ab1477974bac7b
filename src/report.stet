// Puts a verdict into words.
import ./aliases { Access }
import ./pages { Domain, Page, Rights, page_bytes }
import ./shares { Shares }
import ./verifier { Verdict }

pub fn address(page: Page) -> Text { "0x{(page * page_bytes).hex(1)}" }

table verb(rights: Rights) -> Str {
  :read_only  => "reads"
  :write_only => "writes"
  :read_write => "reads and writes"
}

pub fn text(verdict: Verdict, names: [Text], shares: Shares) -> Text {
  match verdict {
    :isolated(mapping_count) => {
      domains = names.size.with_noun("domain", "domains")
      "isolated: no page escapes its owner ({domains}, {mapping_count.with_noun("mapping", "mappings")})\n"
    }
    :aliased(alias) => {
      "alias: two domains reach the physical page at {address(alias.page)}\n"
        + side(alias.first, alias.second.domain, alias.page, names, shares)
        + side(alias.second, alias.first.domain, alias.page, names, shares)
    }
  }
}

fn side(access: Access, other: Domain, page: Page, names: [Text], shares: Shares) -> Text {
  declares = match shares.declared_mode(access.domain, other, page) {
    some(mode) => "shares it {mode.word}"
    none => "doesn't share it"
  }

  reach = "{verb(access.rights)} it at device address {address(access.device_page)}"
  "  {names[access.domain]} {reach}, and {declares} with {names[other]}\n"
}
