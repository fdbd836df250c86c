import server/scenarios
import ../help_desk { with_desk }
import ./helpers { expect_finds }

test "a URL's password is found, even if it isn't escaped" {
  expect_finds(find_in_urls, [
    "postgres://ann:«hunter2»@db:5432/app?owner=bo@example.com redis://:«1234»@cache",
    "smtp://ann@example.com:«p@ss»@mail.example.com amqp://ann:«a/b#c»@queue/",
    "http://host:8080/users/ann@example.com http://[::1]/a:b@c ssh://git@host:22 a://b:@c ://://",
  ])
}

test "a MySQL address's password runs from its first colon, and one without a colon has none" {
  expect_finds(find_in_mysql_addresses, [
    `app:«a:b@c/"d»@tcp(db:3306)/a,bo@tcp(db:3306)/b,:«e»@unix(/a.sock) mysql://app:«f://g»@tcp(db)`,
    `09:00 error: app@tcp(db) {"dsn":"app@tcp(db)"} mysql://app@tcp(db) app:@tcp(db) app:a@tcp`,
    "DSN:«app:a»@tcp(db) app:two words@tcp(db)",
  ])
}

test "a long token after Bearer is found" {
  expect_finds(find_bearer_tokens, ["sent Bearer «eyJhbGciOi.J9-a_b+c/d=», Bearer token missing"])
}

test "a private key is found, even if it's cut short, and a certificate isn't" {
  expect_finds(find_private_keys, [
    "-----BEGIN RSA PRIVATE KEY-----\n«AAAA\nBBBB»\n-----END RSA PRIVATE KEY-----\nnext",
    "-----BEGIN CERTIFICATE-----\nAAAA\n-----END CERTIFICATE-----",
    "-----BEGIN -----BEGIN PGP PRIVATE KEY BLOCK-----\n«AAAA\nBB»",
  ])
}

// Passwords in addresses, in whole files

test "the password in a MySQL address is hidden, and followed" with scenarios {
  lines = [
    "DSN=app:[REDACTED]@tcp(db:3306)/shop",
    `{"dsn":"root:[REDACTED]@unix(/tmp/my.sock)/shop"}`,
    "mysql://app:[REDACTED]@tcp(db)/shop",
    "app@tcp(db:3306)/shop refused [REDACTED]",
  ]
  expected = [
    "DSN=app:[SECRET-1]@tcp(db:3306)/shop",
    `{"dsn":"root:[SECRET-2]@unix(/tmp/my.sock)/shop"}`,
    "mysql://app:[SECRET-1]@tcp(db)/shop",
    "app@tcp(db:3306)/shop refused [SECRET-1]",
  ]
  with_desk(desk => {
    expect desk.copies_of([lines.join("\n")]) == [expected.join("\n")]
  })
}
