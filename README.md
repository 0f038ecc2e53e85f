# The Cost of Unfinished Tiles

An HTTP service on Postgres that carries cost through a tile workshop's pressing, firing and painting.
