Ref,Title,Funder,Department,Faculty,Status,Value,Notes
R1,Catalysts for clean fuel,Energy Council,Chemistry,Science,Active,"£1,200,000.00",
R2,Total synthesis,Hale Trust,Chemistry,Science,Closed,"£310,500.00",Extended once
R3,Self-healing polymers,Hale Trust,Chemistry,Science,Rejected,TBC,
R4,Conference travel,Chemical Society,Chemistry,Science,Active,£ 950,
R5,Quantum sensors,Energy Council,Physics,Science,Active,"£2,400,000.00",
,Total,,,Science,,"£3,911,450.00",
R6,Baroque opera,Hale Trust,Music,Arts,Active,"420,000",
,Total,,,Arts,,"£420,000.00",
