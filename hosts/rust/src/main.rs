//! Prints the log of eight deliveries in worsening weather, with an operator who steps in.

fn main() -> Result<(), Box<dyn std::error::Error>> {
    let base = trainer::run_exercise(&trainer::setup(100.0), 8, trainer::save_aircraft)?;
    for report in base.reports(0)? {
        println!("{}", trainer::describe(&report));
    }

    Ok(())
}
