test "a sensitive name is known in any style" {
  names = "password PGPASSWORD db.adminPassword2 PASSWORD_PROD DB_PASS Pwd passWord APIKey api-key"
    + " X-Api-Key stripe_key SECRET_KEY_BASE githubToken JSESSIONID session_id _auth Set-Cookie"
    + " user%5Bpassword%5D AWS_ACCESS_KEY_ID"
    + " client-key-data rootpw bindpw dbpass refreshtoken cookies"
  expect names.words().filter(name => not is_sensitive(name)).is_empty()
}

test "other names aren't, even if they're about a secret" {
  names = "user 42 bypass passed tokenizer max_tokens author auth_method key primary_key publicKey"
    + " password_min_length PASSWORD_FILE token_type PasswordAuthentication"
  expect names.words().filter(name => is_sensitive(name)).is_empty()
}
