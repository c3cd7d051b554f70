# The Margin of the Fax

Reword a dull office memo so that its left margin spells a secret message. SPEC.md has the brief.
