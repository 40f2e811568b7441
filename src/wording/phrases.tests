expect without_mentions("BOLT's fee, as for Bolton (Bolt)", "Bolt") == "…'s fee, as for Bolton (…)"
