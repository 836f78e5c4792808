// Who may call, and how a token shows who is calling.
import net
import server/auth_throttle
import server/config
import ./terms { Region }

pub type Caller = region(Region) | analyst

pub type Callers { regions: config.Tokens, analysts: config.Tokens }

pub fn from_env() -> Callers {
  regions = config.tokens_from_env("REGION_TOKENS")
  analysts = config.tokens_from_env("ANALYST_TOKENS")
  if regions.names().size != Region.all.size or not Region.all.all(it => regions.has(it.name)) {
    fail config.invalid("REGION_TOKENS", "it has to name german, french, italian and romansh")
  }

  if regions.overlaps(analysts) {
    fail config.invalid("ANALYST_TOKENS", "it has a token that's also a region's")
  }

  Callers { regions, analysts }
}

// A caller says which kind it is, so that a right token is never counted as a wrong try.
pub fn Callers.identify(self, socket: net.Conn, role: Str, token: Str) -> Caller? {
  // A caller is an analyst only by an analyst's token, and a region only by that region's own.
  claim if result is some(caller) {
    last auth_throttle.verify_token_text(_, checked, tokens) returned :valid(owner)
      and checked == token
      and match caller {
        :analyst => identical(tokens, @analysts)
        :region(region) => identical(tokens, @regions) and owner == region.name
      }
  }

  if role == "analyst" {
    :valid(_) = auth_throttle.verify_token_text(socket, token, @analysts) else return none
    return :analyst
  }

  :valid(name) = auth_throttle.verify_token_text(socket, token, @regions) else return none
  if name != role { return none }
  :region(Region.from_name(name) else panic("from_env checked the names"))
}
