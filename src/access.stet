// Who may call. The service belongs to one business, which has one token and sees every row.
import keys
import server/auth
import server/http

pub type Business = http.SignedIn<Text>

pub fn sign_in(request: http.SignInRequest, token: keys.Key) -> auth.SignIn<Text> {
  proof = auth.verify_key("API_TOKEN", request.bearer(), token) catch e {
    return auth.key_unavailable(e)
  }

  auth.by_proof_lookup(proof, _ => :found("business", 0))
}
