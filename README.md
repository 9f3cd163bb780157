# Contest Entry Credit Splitter

A TCP server that collects ad views, clicks, invitations and prize-game entries, and shares each
entry's credit among campaigns.
