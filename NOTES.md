# Notes

## Open questions for the owner
- **Does the mesh send traffic by its fastest route?** The service can't steer packets, so it assumes
  so, and never plans a detour around a full link. If the radios route another way, allowances and
  savings are counted on the wrong links.
- **Is an allowance a limit on what's under way, or a daily budget?** It's taken as the bytes that may
  be assigned across a link at one time, in both directions together.
- **May a household be made to wait?** It's taken that it may, where the only way to go on at once
  would load a slower link than it needs to.

## Rules that must always hold
1. I'm only sent to a neighbor for a piece that the neighbor has reported holding.
2. Nobody is sent to my house unless I've agreed to share, and I can take that back at any time.
3. The assignments that are outstanding on a link never add up to more than its allowance.
4. When my assignment expires or fails, its piece can be planned again, and its room on the links is
   free again.
5. Only I can say what I hold and whether I share. Only an operator describes the mesh, and only a
   librarian or an operator adds or removes a file.
6. A piece from the server is exactly the bytes that the librarian uploaded.
