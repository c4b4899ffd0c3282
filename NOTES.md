# Notes

## Open questions about the spec
Each has the answer that the program gives today.
- **Does a sale unmount tooling that stays in the foundry?** Yes. A transfer is planned as a return
  is, even to another customer, since the buyer hasn't agreed to the seller's or anyone else's use.
- **Can an order be taken before its tooling is ready?** No. It needs a complete set.
- **Does an order that comes after the approval hold the tooling?** Yes, until it's closed. Only
  staff record orders, so one customer can't use that to hold another's property.
- **May one customer's product use another's tooling?** Yes, if staff record such a set. The
  register doesn't ask for the tooling's owner's consent.
- **Does an approval lapse if the plan changes?** No. The owner approves a fixed list of tools and
  where they go, and can cancel until the release is completed.
- **Who approves for the foundry's own tooling?** A manager.

## Rules that must always hold
1. Tooling that an open order needs stays, unless a complete alternative set stays.
2. A release never includes another owner's property, even when it shares a plate.
3. Nothing leaves until its owner has approved and a storekeeper completes the release, and nothing
   leaves twice.
4. A plate position holds at most one pattern, and a pattern is in at most one position.
5. Customers never see each other's products.
6. A plan lists exactly what must be unmounted, and which products can no longer be made.
