# Interface Reference Publisher

An HTTP service that publishes the description of a team's programming interface, and works out
which drafted changes would break existing callers.
