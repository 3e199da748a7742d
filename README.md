# Preference Claim Adjudication

An HTTP service on Postgres, where adjudicators decide claims to veterans' hiring preference.
