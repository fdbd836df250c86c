# Scrubbed Support Attachments

An HTTP attachment store that gives support agents copies of logs with sensitive values replaced by consistent stand-ins, and keeps the originals for a privacy officer.
