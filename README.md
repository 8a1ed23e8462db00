# Finding Sheltered Water

A UDP server that ranks dive sites by their shelter from forecast wind and swell. SPEC.md has the brief.
