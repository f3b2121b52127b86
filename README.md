# Approval Circular Desk
A TCP server that routes a company's written proposals (稟議書) through consultation and approval.
